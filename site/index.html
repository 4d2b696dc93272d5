<!doctype html>
<html lang="en">
<head>
  <meta charset="utf-8">
  <meta name="viewport" content="width=device-width, initial-scale=1">
  <title>Tiling Day Replay</title>
  <meta name="description" content="Replay an invented day of floor tiling, and see which tiles went onto mortar that had been left too long.">
  %SCRIPTS%
  %STYLES%
</head>
<body></body>
</html>

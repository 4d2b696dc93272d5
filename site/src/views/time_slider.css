/* The slider takes the pointer and the keys, and the timeline's line stands in for its thumb. */
input { position: absolute; inset: 0; width: 100%; height: 100%; margin: 0; padding: 0; border: 0; appearance: none; opacity: 0; cursor: ew-resize; touch-action: pan-y pinch-zoom; }
input::-webkit-slider-thumb { appearance: none; width: 1px; height: 7rem; border: 0; }
input::-moz-range-thumb { width: 1px; height: 7rem; border: 0; }

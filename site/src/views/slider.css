input { flex: 1; width: 4rem; min-width: 0; touch-action: pan-y pinch-zoom; }

/* Whatever touch-action says, Chromium lets no pinch start on a slider's inner parts. */
input::-webkit-slider-container { pointer-events: none; }

/* touchable.stet depends on both of these rules. */

/* This part of a slider jumps to wherever it's touched, even by a finger that's about to scroll.
   Without it the slider still takes the mouse and taps, and the card itself follows a finger. */
.touchable :global(input::-webkit-slider-container) { pointer-events: none; }

/* A mouse can take hold of the thumb without moving it. `:hover` alone would also follow a tap. */
.moused :global(input:hover::-webkit-slider-thumb) { pointer-events: auto; }

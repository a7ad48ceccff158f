/* A worst window's times may need a second line, which still fits in a row's height. */
.place { display: block; line-height: 1.1; white-space: normal; }

/* A long name wraps, so that its number and its row's buttons are in view together. */
.student-name { overflow-wrap: anywhere }

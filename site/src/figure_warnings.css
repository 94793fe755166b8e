/* An alert would otherwise put a weight in a column of its own. */
.of-figure { display: block }

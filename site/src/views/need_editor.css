h2, p { margin: 0 }

/* It keeps its height as she types, so that the buttons stay still. */
#need-reading { min-height: 3.5rem; overflow-wrap: anywhere }

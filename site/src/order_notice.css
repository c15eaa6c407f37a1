.order-notice { display: grid; gap: .5rem }
.order-notice:empty { position: absolute }  /* so that it leaves no gap in the form */
p { max-width: none; margin: 0; overflow-wrap: anywhere }

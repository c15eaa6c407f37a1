.portion { display: inline-block }
.shared { margin: .25rem 0 0; white-space: normal }

.portion { display: inline-block }
.shared { margin: .25rem 0 0; padding-block: .15rem; line-height: 1.25; white-space: normal }

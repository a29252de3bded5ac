.set-aside-notice { overflow-wrap: anywhere }
.old-ties { margin-bottom: 2.5rem; overflow-wrap: anywhere }

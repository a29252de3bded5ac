.set-aside-notice { overflow-wrap: anywhere }

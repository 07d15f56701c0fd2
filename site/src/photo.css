.no-photo { position: relative }
.no-photo .badge { position: absolute; inset: .5rem auto auto .5rem; font-size: .7rem }
.enlarge { display: block; width: 100%; padding: 0; cursor: zoom-in }
.close-up { width: 60rem }
.frame { height: 70dvh; margin-top: .75rem }

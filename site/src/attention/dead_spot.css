.cover { position: fixed; z-index: 3; -webkit-tap-highlight-color: transparent; }

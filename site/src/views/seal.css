.seal { width: 2.8rem; height: 2.8rem; flex: none; }

.scene { display: block; width: 100% }

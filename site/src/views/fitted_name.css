span { display: block; white-space: pre; }

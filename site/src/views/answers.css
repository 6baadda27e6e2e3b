label { max-width: 28rem }
p { margin: 0; overflow-wrap: anywhere }
.lookup { display: grid; gap: 0.35rem }

.side-field { display: grid; gap: 0.35rem }
.alert { overflow-wrap: anywhere }

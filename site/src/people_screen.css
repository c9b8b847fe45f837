/* The bold tells a name that has wrapped from the address under it. */
.name { font-weight: 600 }
.address { overflow-wrap: anywhere }

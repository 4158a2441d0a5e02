.taking-part { overflow-wrap: anywhere }

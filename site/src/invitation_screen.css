.terms { overflow-wrap: anywhere }

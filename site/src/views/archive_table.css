code { overflow-wrap: anywhere; }

.success, .danger { font-weight: 600; }

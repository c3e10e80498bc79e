h2 { overflow-wrap: anywhere }
.confirm-buttons { flex-wrap: wrap }

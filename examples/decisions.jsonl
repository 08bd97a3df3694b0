{"message": "3", "do": "join", "with": "1", "note": "Raj means Ann's VPN"}
{"message": "7", "do": "solves", "note": "I checked the printer"}

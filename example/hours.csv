address,opens,closes
Market Arcade,08:30,12:00
Market Arcade,13:00,17:00
150 Oak St,19:00,23:00

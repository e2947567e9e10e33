address,opens,closes,days
Shop,08:00,17:00,Mon Wed-Fri
Shop,10:00,14:00,Tue Sat
Office,09:00,17:00,Mon-Fri

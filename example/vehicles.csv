vehicle,tank,min_economy,max_economy
Van 1,25,15,25
Van 2,25,15,25

product,pack,jar,altitude_from,altitude_to,minutes,pressure,source
moonberry jam,hot,half pint,0 ft,1000 ft,7,none,MADE UP sample data. Never use it for food.
moonberry jam,hot,half pint,above 1000 ft,6000 ft,12,none,MADE UP sample data. Never use it for food.
moonberry jam,hot,half pint,above 6000 ft,no limit,17,none,MADE UP sample data. Never use it for food.
starroot,raw,pint,0 ft,1000 ft,41,9 psi,MADE UP sample data. Never use it for food.
starroot,raw,pint,1001 ft,3000 ft,41,12.5 psi,MADE UP sample data. Never use it for food.
starroot,raw,quart,0 ft,3000 ft,53,12.5 psi,MADE UP sample data. Never use it for food.
starroot,hot,pint,0 ft,3000 ft,37,12.5 psi,MADE UP sample data. Never use it for food.
cloud beans,hot,500 mL,no limit,below 300 m,29,66 kPa,MADE UP sample data. Never use it for food.
cloud beans,hot,500 mL,300 m,900 m,29,88 kPa,MADE UP sample data. Never use it for food.

product,pack,jar,canner,altitude_from,altitude_to,minutes,pressure,source
moonberry jam,hot,half pint or pint,boiling water,0 ft,1000 ft,7,none,MADE UP sample data. Never use it for food.
moonberry jam,hot,half pint or pint,boiling water,above 1000 ft,6000 ft,12,none,MADE UP sample data. Never use it for food.
moonberry jam,hot,half pint or pint,boiling water,above 6000 ft,no limit,17,none,MADE UP sample data. Never use it for food.
starroot,raw or hot,pint,dial gauge,0 ft,1000 ft,41,9 psi,MADE UP sample data. Never use it for food.
starroot,raw or hot,pint,dial gauge,1001 ft,3000 ft,41,12.5 psi,MADE UP sample data. Never use it for food.
starroot,raw or hot,pint,weighted gauge,0 ft,3000 ft,41,14 lb,MADE UP sample data. Never use it for food.
starroot,raw,quart,dial gauge,0 ft,3000 ft,53,12.5 psi,MADE UP sample data. Never use it for food.
cloud beans,hot,500 mL or 1 L,dial gauge or weighted gauge,no limit,below 300 m,29,66 kPa,MADE UP sample data. Never use it for food.
cloud beans,hot,500 mL or 1 L,dial gauge or weighted gauge,300 m,900 m,29,88 kPa,MADE UP sample data. Never use it for food.

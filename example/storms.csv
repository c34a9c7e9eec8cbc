name,minutes,years,peak_percent,step_min,output_step_min,from_degrees,speed_kmh
squall,60,10,35,5,,250,20
cloudburst,90,75,50,5,2,45,12
all-day,1440,100,50,15,,,

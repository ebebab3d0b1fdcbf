# Each band starts at a rain rate in mm/h. The one from 0 is dry air.
no-data #2b2b2e
from 0    #f6f3ea
from 0.1  #bfe3f5
from 0.5  #6db8ee
from 2    #2f7de0
from 5    #35c46a
from 10   #f7dc3c
from 20   #f78f26
from 40   #dc2438
from 80   #b02be0

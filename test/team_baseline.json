{
  "policy": {"limit":5,"floor":0,"exclude":[]},
  "functions": [
    {"file":"cart.py","name":"total","allowance":5,"grants":[{"start":4,"end":5,"reason":"Free items"}],"shape":{"digest":"COUTgTVB+VE=","sketch":"ykGhGE6qxSGyLHZE0RSjRtAKKzFeWT4XddtQECc8ZlQd5aqk40glf5xE844r1n+VO/Mx5m6RQwTFIWkZQVVTGKqqZExmr4lmGWLSJIGhXIFvyKBM6K7lCAoDpp0194yV"}},
    {"file":"cart.py","name":"tax","allowance":1,"shape":{"digest":"SQnWEDDforY=","sketch":"psN3jO2H2gWwUW9JM/oXX+g+ocIvDmRUwcoKpvEc1uH4f7g1FL6cmjQwgNu9yx1o8h7xPH71dAOdpdX0a5S3UChAaqRhzGSfqr07ZTICZkr85wlVj5rLnEV77/c93L2h"}},
    {"file":"fax.py","name":"send","allowance":0,"shape":{"digest":"38U7lgV8mok=","sketch":"z1g/vEIZErp1Bo0GRjMv0kW/s6X1+9l/urn1genshrB6wVEjpTcRqg98MiWUAQlYsSYcyN3jDYEkbQamoRN0745M+c+KmjxVX94rUgmGw2sNJypGU0zk0zMpWWGMzfwB"}},
    {"file":"ship.py","name":"postage","allowance":7,"grants":[{"start":5,"end":7,"reason":"Lost parcels"}],"shape":{"digest":"QflHoObYaks=","sketch":"MkGLxZ4RsEYQYjUUhRgh2ubCL6O2udO3zwcY5a/sYqhJB4n/MxBED8gcf47f3m+NWE26CXrOcp7mxOx0vJklZX6sNtsjAt9gIMlUd9ElrJu0a+CVdvW9Chd+uWDekNy3"}},
    {"file":"telex.py","name":"wire","allowance":0,"shape":{"digest":"Yoth6QEr8ko=","sketch":"XuJH0vit9ldEFRtTrguPCYuI6dHG25HwZ40yPKt0uOMjfLn+ukJ/GxxvZaM0CG75wGjRfceEfKIrQ2yBw/5hrjdNl5iCwMWNUTISb7XaHZHj7+ovSgFEZupf38ZHoz6l"}}
  ]
}

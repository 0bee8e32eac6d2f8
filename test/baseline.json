{
  "policy": {"limit":10,"floor":0,"exclude":["build/"]},
  "functions": [
    {"file":"a.py","name":"f","allowance":4,"shape":{"digest":"eWwhNLtD0YY=","sketch":"AShxAHz8Mfw9eKo4zlXMpZe8xRuFxjLPOluWUyP1xKj43hcoRpwdXNM+RLX/SMwFd6OfH4a91wNJAUw2Ww9QwK5AfyKlzAAY8hfWnBw8GZhgX1m1LxLXSFeSavc6vtCV"}}
  ]
}

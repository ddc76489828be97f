{
  "source": "en",
  "substitutes": {
    "hi": ["mr"],
    "mr": ["hi"],
    "gu": ["hi", "mr"],
    "pa": ["hi"],
    "ur": ["hi"],
    "bn": ["hi"],
    "or": ["bn", "hi"],
    "ta": [],
    "ml": ["ta"],
    "te": ["kn"],
    "kn": ["te"]
  }
}

{
  "name": "Thu",
  "vows": [{ "deed": "lie" }, { "deed": "hurry" }, { "deed": "shout" }],
  "seed": 0,
  "seasons": [
    { "door": 0, "scene": "The foot", "way": 0, "choice": "Wait for a pause, and mention it" },
    { "door": 0, "scene": "The new soup", "way": 0, "choice": "Tell her it's dreadful" },
    { "door": 0, "scene": "The broken pot", "way": 1, "choice": "Clear the cat's name" },
    { "door": 0, "scene": "Your father's watch", "way": 1, "choice": "Tell him about the umbrellas" },
    { "door": 2, "scene": "The jasmine", "way": 1, "choice": "Let her know" },
    { "scene": "The inspector", "way": 1, "choice": "“WELCOME, INSPECTOR!”" },
    { "door": 4, "scene": "The dropped screw", "way": 1, "choice": "Tell him that they've gone" },
    { "door": 1, "scene": "The form", "way": 0, "choice": "Mention the summer" },
    { "door": 0, "scene": "Drink if it's true", "way": 1, "choice": "Leave the cup" },
    { "scene": "The kite", "way": 0, "choice": "Run for her" },
    { "door": 0, "scene": "The ferry", "way": 1, "choice": "Wait for the next" },
    { "door": 2, "scene": "The closed bridge", "way": 1, "choice": "Take the long way" },
    { "scene": "The cake", "way": 0, "choice": "Dash for the kitchen" },
    { "door": 0, "scene": "The block of ice", "way": 1, "choice": "Walk past the cup" },
    { "door": 0, "scene": "The wrong kettle", "way": 0, "choice": "Turn your cup over" },
    { "scene": "The flood", "way": 1, "choice": "Run for the crowbar" }
  ]
}

{
  "title": "Practical Parsing",
  "editions": [
    {
      "name": "1",
      "royalty": "10%",
      "contracts": [
        {"author": "Ann"},
        {"author": "Bo", "step_down": ["75%", "50%", "25%"]},
        {"author": "Cy", "step_down": ["50%"], "floor": "5%"}
      ],
      "chapters": [
        {"title": "Basics", "added": 40, "writers": {"Ann": 1}},
        {"title": "Grammars", "added": 60, "writers": {"Bo": 2, "Ann": 1}},
        {"title": "Lex", "added": 20, "writers": {"Cy": 1}},
        {"title": "Yacc", "added": 30, "writers": {"Cy": 1}}
      ]
    },
    {
      "name": "2",
      "royalty": "12%",
      "chapters": [
        {"title": "Basics", "from": [{"chapter": "Basics"}]},
        {"title": "Top-Down", "from": [{"chapter": "Grammars", "pages": 24}]},
        {"title": "Bottom-Up", "from": [{"chapter": "Grammars", "pages": 36}]},
        {"title": "Tools", "from": [{"chapter": "Lex"}, {"chapter": "Yacc"}]}
      ]
    },
    {
      "name": "3",
      "royalty": "12%",
      "contracts": [{"author": "Di"}],
      "retiring": ["Bo"],
      "chapters": [
        {"title": "Basics", "from": [{"chapter": "Basics"}]},
        {"title": "Top-Down", "from": [{"chapter": "Top-Down"}],
         "rewritten": "1/3", "added": 6, "writers": {"Di": 1}},
        {"title": "Bottom-Up", "from": [{"chapter": "Bottom-Up"}]},
        {"title": "Tools", "from": [{"chapter": "Tools", "pages": 30}]},
        {"title": "Errors", "added": 24, "writers": {"Di": 1}}
      ]
    },
    {
      "name": "4",
      "royalty": "15%",
      "chapter_royalty": "25%",
      "retiring": ["Cy"],
      "chapters": [
        {"title": "Basics", "from": [{"chapter": "Basics"}]},
        {"title": "Algorithms", "from": [{"chapter": "Top-Down"}, {"chapter": "Bottom-Up"}],
         "rewritten": "25%", "writers": {"Di": 1}},
        {"title": "Tools", "from": [{"chapter": "Tools"}],
         "rewritten": "80%", "writers": {"Ann": 1, "Di": 2}},
        {"title": "Errors", "from": [{"chapter": "Errors"}]}
      ]
    }
  ]
}

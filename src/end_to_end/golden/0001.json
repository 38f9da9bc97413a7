{"name":"A.B/50%","verdict":"addition","notes":["A.B/50% 1: the first release","","It has 3 characters and 1 ligature."],"release":{"version":"1","font":{"units_per_em":100,"widths":{" ":1,"f":2,"i":3,"fi":4},"kerning":{"left_groups":{"f":"@l"},"right_groups":{"i":"@r"},"glyph_rules":{"i":{"by_glyph":{},"by_group":{"@r":-3}},"fi":{"by_glyph":{"f":4},"by_group":{}}},"group_rules":{"@l":{"by_glyph":{"f":-2},"by_group":{"@r":-1}}}}}}}

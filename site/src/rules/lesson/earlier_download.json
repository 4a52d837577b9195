{"title":"Fractions","problem":"Which is bigger?","prepared_hints":"Fold it","room":{"pupils":[{"id":0,"name":"Ann","desk":0,"earlier_turns":0,"is_absent":false},{"id":1,"name":"Bo","desk":1,"earlier_turns":0,"is_absent":false},{"id":2,"name":"Cy","desk":2,"earlier_turns":3,"is_absent":true}],"columns":6},"ladder":{"methods":[{"id":0,"name":"Fold","level":"concrete","needs":[],"look_for":"Creases","is_surprise":false},{"id":1,"name":"Draw","level":"pictorial","needs":[0],"look_for":"","is_surprise":false},{"id":2,"name":"Divide","level":"numerical","needs":[],"look_for":"","is_surprise":false},{"id":3,"name":"Cross","level":"general","needs":[],"look_for":"","is_surprise":true}]},"journal":{"entries":[{"id":0,"at":0,"event":{"seen":[0,{"using":0}]},"note":"In half"},{"id":1,"at":10,"event":{"seen":[1,"stuck"]},"note":""},{"id":2,"at":20,"event":{"hint":[1]},"note":"Fold it"},{"id":3,"at":30,"event":{"conversation":[0,1]},"note":""},{"id":4,"at":35,"event":{"seen":[1,{"using":3}]},"note":"","observer":"Sato"},{"id":5,"at":40,"event":{"presentation":[0,0]},"note":""}]},"wishes":{"order":[3],"skipped":[2],"picks":[{"method":3,"pupil":1},{"method":1}],"excused":[0]},"stopwatch":{"reading":40,"running_since":"2027-03-01T09:00:40.000252Z"},"times_cleared":1}

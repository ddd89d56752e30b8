Larkfield School, 1954

Ambrose Abara
At seven: Asks one question too many, every time.
Later: Opens a bakery, and marries the same person twice.
Secret: Turned down the proposal by mistake.

Farah Achterberg
At seven: Can burp the first verse of the school hymn.
Later: Takes over the family funeral parlor, and raises a sister's children.
Secret: Comes to the reunions only to see who has aged worse.

Orla Nakamura
At seven: Won a goldfish, and expects to go on winning.
Later: Serves two terms as mayor, and is not spoken of at home.
Secret: Still has the key to the school.

Asha Fairlie
At seven: Gives away lunch, and says it was eaten.
Later: Tunes pianos, and falls in love at sixty-eight.
Secret: Remembers none of these people.

Barnaby Rook
At seven: Can burp the first verse of the school hymn.
Later: Understudies the famous, and is happier than anyone predicted.
Secret: Has a second family, two towns away.

Rufus Banerjee
At seven: Sells conkers at a markup.
Later: Designs bridges, after three years that nobody can account for.
Secret: Didn't learn to read until thirty-one.

Enid Ibarra
At seven: Knows where the caretaker hides the key.
Later: Understudies the famous, and is not spoken of at home.
Secret: Copied the essay that won the scholarship.

Felix Castell
At seven: Ran away in March, as far as the bus stop.
Later: Sets crosswords under a false name, and outlives every enemy.
Secret: Has loved someone in this photograph all along.

Ned Crake
At seven: Falls asleep in arithmetic, for reasons at home.
Later: Serves two terms as mayor, and is briefly, wrongly, famous.
Secret: Has never been to Paris, despite the stories.

Wilf Thackray
At seven: Is digging a tunnel behind the bicycle shed.
Later: Becomes a judge, then gives it all up at fifty, without a word.
Secret: Rehearses an apology before every reunion.

Pearl Stroud
At seven: Has never once been caught.
Later: Makes a fortune in gravel, and is not spoken of at home.
Secret: Didn't learn to read until thirty-one.

Oscar Gorse
At seven: Cries at the wrong parts of stories.
Later: Serves two terms as mayor, and falls in love at sixty-eight.
Secret: Remembers none of these people.

Alfie Quarrie
At seven: Draws maps of countries that don't exist.
Later: Sets crosswords under a false name, and sends postcards to the whole class.
Secret: Has loved someone in this photograph all along.

Monty Chaudhry
At seven: Walks the long way home to avoid one dog.
Later: Pilots a harbor ferry, and is happier than anyone predicted.
Secret: Is half-sibling to somebody else in the class.

Bridget Finch
At seven: Has never once been caught.
Later: Designs bridges, and marries the same person twice.
Secret: Was on the platform that night, and didn't board.

Winnie Drabble
At seven: Believes that the radiators are listening.
Later: Designs bridges, to spite a father.
Secret: Visits the old teacher's grave every spring.

Omar Calloway
At seven: Draws maps of countries that don't exist.
Later: Understudies the famous, after three years that nobody can account for.
Secret: Still has the key to the school.

Edmund Pike
At seven: Is digging a tunnel behind the bicycle shed.
Later: Tunes pianos, but always meant to go to sea.
Secret: Has loved someone in this photograph all along.

Margot Wren
At seven: Will eat anything for a penny.
Later: Understudies the famous, to spite a father.
Secret: Won the lottery, and told nobody.

Freya Eberhart
At seven: Reports everything to the teacher, accurately.
Later: Interprets at peace talks, but always meant to go to sea.
Secret: Has a second family, two towns away.

Arthur Vance
At seven: Takes clocks apart. Has yet to put one back.
Later: Restores paintings, and marries the same person twice.
Secret: Turned down the proposal by mistake.

Ada Duarte
At seven: Hasn't spoken in class since Easter.
Later: Takes over the family funeral parlor, and is happier than anyone predicted.
Secret: Still has the key to the school.

Vera Wainscot
At seven: Sells conkers at a markup.
Later: Investigates insurance fraud, but always meant to go to sea.
Secret: Remembers none of these people.

Zora Pargeter
At seven: Ran away in March, as far as the bus stop.
Later: Investigates insurance fraud, and never moves more than a mile from the school.
Secret: Sold the heirloom, and wears a copy.

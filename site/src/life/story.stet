// Three things to start a novelist off. Like the face, they come from the person's nature alone.
import ../rules/pupil { Nature }
import ./dice { Dice }

pub data Story { at_seven: Text, later: Text, secret: Text }

const childhoods = """
  Keeps a beetle in a matchbox, and calls it Admiral.
  Has read the dictionary as far as M.
  Sells conkers at a markup.
  Cries at the wrong parts of stories.
  Knows where the caretaker hides the key.
  Will eat anything for a penny.
  Is always the donkey in the nativity play.
  Claims to have an uncle who is a spy.
  Walks the long way home to avoid one dog.
  Draws maps of countries that don't exist.
  Has never once been caught.
  Translates for the family at the doctor's.
  Holds funerals for bees.
  Can burp the first verse of the school hymn.
  Wears an older cousin's shoes, stuffed with newspaper.
  Reports everything to the teacher, accurately.
  Ran away in March, as far as the bus stop.
  Hasn't spoken in class since Easter.
  Collects other people's lost gloves.
  Picks the teams, and is never argued with.
  Believes that the radiators are listening.
  Gives away lunch, and says it was eaten.
  Takes clocks apart. Has yet to put one back.
  Asks one question too many, every time.
  Is digging a tunnel behind the bicycle shed.
  Falls asleep in arithmetic, for reasons at home.
  Has an imaginary friend, and has fallen out with her.
  Won a goldfish, and expects to go on winning.
  """.lines()

const callings = """
  Pilots a harbor ferry
  Becomes a judge
  Runs a failing seaside hotel
  Tunes pianos
  Delivers four thousand babies
  Writes the horoscopes for an evening paper
  Makes a fortune in gravel
  Counts penguins for the government
  Takes over the family funeral parlor
  Has one hit record
  Investigates insurance fraud
  Comes back to teach in the same classroom
  Restores paintings
  Drives the night train
  Interprets at peace talks
  Breeds a nearly blue rose
  Understudies the famous
  Opens a bakery
  Designs bridges
  Serves two terms as mayor
  Sets crosswords under a false name
  Keeps bees and lodgers
  Cooks on an oil rig
  Reads the shipping forecast
  """.lines()

const turns = """
  and marries the same person twice.
  and is not spoken of at home.
  then gives it all up at fifty, without a word.
  and never moves more than a mile from the school.
  and sends postcards to the whole class.
  after three years that nobody can account for.
  and raises a sister's children.
  and is briefly, wrongly, famous.
  to spite a father.
  and is happier than anyone predicted.
  but always meant to go to sea.
  and falls in love at sixty-eight.
  and lends money to the wrong friend.
  and outlives every enemy.
  """.lines()

const secrets = """
  Broke the window that somebody else was caned for.
  Has loved someone in this photograph all along.
  Never posted the letter.
  Copied the essay that won the scholarship.
  Knows what happened to the class tortoise.
  Comes to the reunions only to see who has aged worse.
  Paid a classmate's rent for a year, anonymously.
  Has a second family, two towns away.
  Saw who started the fire.
  Is half-sibling to somebody else in the class.
  Still has the key to the school.
  Didn't learn to read until thirty-one.
  Wrote the anonymous valentines. All of them.
  Was on the platform that night, and didn't board.
  Won the lottery, and told nobody.
  Remembers none of these people.
  Has put the whole class in a novel.
  Let a best friend take the blame.
  Turned down the proposal by mistake.
  Visits the old teacher's grave every spring.
  Has never been to Paris, despite the stories.
  Read the diary, and put it back.
  Sold the heirloom, and wears a copy.
  Rehearses an apology before every reunion.
  """.lines()

pub fn story_of(nature: Nature) -> Story {
  var dice = Dice(nature, :story)
  Story {
    at_seven: dice.pick(childhoods),
    later: "{dice.pick(callings)}, {dice.pick(turns)}",
    secret: dice.pick(secrets),
  }
}

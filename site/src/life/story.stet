// Three things to start a novelist off. A save has the numbers of a pupil's lines, so new ones go
// at the end of their list.
import ../rules/plots { Plot }

pub data Story { at_seven: Text, later: Text, secret: Text }

const childhoods = """
  Keeps a beetle in a matchbox, and calls it Admiral.
  Has read the dictionary as far as M.
  Sells conkers at a markup.
  Cries at the wrong parts of stories.
  Knows where the caretaker hides the key.
  Will eat anything for a penny.
  Is always the donkey in the nativity play.
  Claims to have an uncle who is a spy.
  Walks the long way home to avoid one dog.
  Draws maps of countries that don't exist.
  Has never once been caught.
  Translates for the family at the doctor's.
  Holds funerals for bees.
  Can burp the first verse of the school hymn.
  Wears an older cousin's shoes, stuffed with newspaper.
  Reports everything to the teacher, accurately.
  Ran away in March, as far as the bus stop.
  Hasn't spoken in class since Easter.
  Collects other people's lost gloves.
  Picks the teams, and is never argued with.
  Believes that the radiators are listening.
  Gives away lunch, and says it was eaten.
  Takes clocks apart. Has yet to put one back.
  Asks one question too many, every time.
  Is digging a tunnel behind the bicycle shed.
  Falls asleep in arithmetic, for reasons at home.
  Has an imaginary friend, and has fallen out with her.
  Won a goldfish, and expects to go on winning.
  Is saving up for a horse.
  Has a note from home for every occasion, all in crayon.
  Bit the school dentist, and would again.
  Knows the number of every bus in the county.
  Sleeps in a coat, to be ready.
  Has been milk monitor for two years, by unclear means.
  Sings flat, and loudest.
  Buries spoons, and keeps a list of where.
  Has written to the government about the custard.
  Can't be got down from the mulberry tree.
  Lost a tooth, and is holding out for a better price.
  Waits at the gate long after the others have been fetched.
  Arrived in the middle of term, and won't say from where.
  Brings the baby to school on washdays.
  Runs a hospital for worms.
  Is afraid of nothing but geese.
  Swallowed a marble, and charges people to listen.
  Does the voices of all the teachers.
  Counts the stairs, and starts again if interrupted.
  Has founded a secret society, and admitted nobody.
  Reads under the desk, and gasps during prayers.
  Is being brought up by three aunts, in shifts.
  Cheats at snap, and confesses at bedtime.
  Saw a wolf on the playing field, and won't be told otherwise.
  Has made a will, and changes it weekly.
  Smells faintly of the family's chip shop.
  Is left-handed whenever nobody is looking.
  Names the snowmen, and takes the thaw hard.
  Apologizes to furniture.
  Carries a doorknob from the old house.
  Plays the triangle, with ambition.
  Gets a nosebleed at the first sign of spelling.
  Knows about Father Christmas, and is waiting for the right moment.
  Is teaching a jackdaw to swear.
  Laughs when told off, and can't help it.
  Still saves the crusts for a dog that died.
  """.lines()

const callings = """
  Pilots a harbor ferry
  Becomes a judge
  Runs a failing seaside hotel
  Tunes pianos
  Delivers four thousand babies
  Writes the horoscopes for an evening paper
  Makes a fortune in gravel
  Counts penguins for the government
  Takes over the family funeral parlor
  Has one hit record
  Investigates insurance fraud
  Comes back to teach in the same classroom
  Restores paintings
  Drives the night train
  Interprets at peace talks
  Breeds a nearly blue rose
  Understudies the famous
  Opens a bakery
  Designs bridges
  Serves two terms as mayor
  Sets crosswords under a false name
  Keeps bees and lodgers
  Cooks on an oil rig
  Reads the shipping forecast
  Mends church organs
  Inspects restaurants in disguise
  Runs the lost property office
  Makes glass eyes
  Trains guide dogs
  Ghostwrites the memoirs of generals
  Sells encyclopedias by telephone
  Names the colors for a paint company
  Conducts a brass band
  Stuffs birds for the county museum
  Defends the obviously guilty
  Manages a string of losing wrestlers
  Shows films at the last cinema in town
  Grows rhubarb by candlelight
  Answers a magazine's problem page
  Auctions cattle
  Invents flavors for cough drops
  Winds the town's clocks
  Teaches the nervous to drive
  Carves headstones
  Deals in doubtful antiques
  Tastes tea for a living
  Opens safes for the police
  Becomes a surgeon
  Compiles the indexes to other people's books
  Plants mazes for the rich
  Does the accounts for a small-time crook
  Hunts comets from a garden shed
  Works nights at the telephone exchange
  Runs a puppet theater
  Casts bells
  Keeps a home for retired donkeys
  Traces missing heirs
  Makes wigs for the opera
  Referees amateur boxing
  Writes forty westerns
  Gives ballroom lessons above a garage
  Catches moles for the gentry
  Leads the union at the biscuit factory
  Blows up old chimneys for the council
  """.lines()

const turns = """
  and marries the same person twice.
  and is not spoken of at home.
  then gives it all up at fifty, without a word.
  and never moves more than a mile from the school.
  and sends postcards to the whole class.
  after three years that nobody can account for.
  and raises a sister's children.
  and is briefly, wrongly, famous.
  to spite a father.
  and is happier than anyone predicted.
  but always meant to go to sea.
  and falls in love at sixty-eight.
  and lends money to the wrong friend.
  and outlives every enemy.
  """.lines()

const secrets = """
  Broke the window that somebody else was caned for.
  Has loved someone in this photograph all along.
  Never posted the letter.
  Copied the essay that won the scholarship.
  Knows what happened to the class tortoise.
  Comes to the reunions only to see who has aged worse.
  Paid a classmate's rent for a year, anonymously.
  Has a second family, two towns away.
  Saw who started the fire.
  Is half-sibling to somebody else in the class.
  Still has the key to the school.
  Didn't learn to read until thirty-one.
  Wrote the anonymous valentines. All of them.
  Was on the platform that night, and didn't board.
  Won the lottery, and told nobody.
  Remembers none of these people.
  Has put the whole class in a novel.
  Let a best friend take the blame.
  Turned down the proposal by mistake.
  Visits the old teacher's grave every spring.
  Has never been to Paris, despite the stories.
  Read the diary, and put it back.
  Sold the heirloom, and wears a copy.
  Rehearses an apology before every reunion.
  Changed one mark in the teacher's book, and it mattered.
  Has been using a dead cousin's birth certificate.
  Keeps a packed suitcase under the bed.
  Was the voice on the telephone.
  Spent a year in prison, and calls it Canada.
  Threw the race, and has never said why.
  Knows who is buried under the wrong name.
  Burned the second will.
  Was the one who was driving.
  Buys a ticket to Lisbon every year, and lets it lapse.
  Found the missing money, and handed in half.
  Had a twin, whom the family never mentions.
  Informed on a neighbor, and was thanked.
  Was once engaged to two people for a whole summer.
  Has only ever pretended to like music.
  Started the rumor, and came to believe it.
  Gave up a child, and knows the address.
  Heard the shout from the river, and kept walking.
  Owns the house that a classmate grew up in, and leaves it empty.
  Failed the final examination, and framed a forgery.
  Goes to strangers' weddings, and sits with the family.
  Was left everything by the caretaker.
  Swapped the two parcels on purpose.
  Has answered somebody else's letters for twenty years.
  Accepted a medal for what another person did.
  Is owed a favor by somebody very dangerous.
  Scattered the wrong ashes.
  Stopped believing years ago, and still does the church flowers.
  Lost the house at cards, and won it back by morning.
  Was the ghost in the bell tower.
  Has a classmate's initials tattooed where it doesn't show.
  Overheard the doctor, and never passed it on.
  Is a year older than the register says.
  Keeps a copy of this photograph, with one face cut out.
  Pushed, and has always called it a slip.
  Pays a blackmailer, and has grown fond of the visits.
  Recognized the body, and said otherwise.
  Bought every copy of a classmate's book.
  Was never actually enrolled at the school.
  Has forgiven nobody, and keeps the list up to date.
  """.lines()

pub fn story_of(plot: Plot) -> Story {
  Story {
    at_seven: childhoods[plot.childhood],
    later: "{callings[plot.calling]}, {turns[plot.turn]}",
    secret: secrets[plot.secret],
  }
}

// Lines that have different numbers have different words, so the class need only compare numbers.
pub proof fn reads_differently(one: Plot, other: Plot) {
  require not one.shares_a_line_with(other)

  spec ours = story_of(one)
  spec theirs = story_of(other)
  claim ours.at_seven != theirs.at_seven and ours.secret != theirs.secret
  claim ours.later.cut(',').0 != theirs.later.cut(',').0
}

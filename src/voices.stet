// What the four letter writers say on each topic. letters.stet puts the subject in place of <it>.
import ./readers { Circle, Topic }

pub table signature(circle: Circle) -> Str {
  :puzzlers       => "Rev. Septimus Pike"
  :romantics      => "Miss Tabitha Dove"
  :thrill_seekers => "Wilf Higgins, errand boy"
  :gossips        => "Mrs. Crumb, cook"
}

pub fn templates(circle: Circle, topic: Topic) -> [Text; 2] {
  match circle {
    :puzzlers => from_the_vicar(topic)
    :romantics => from_miss_dove(topic)
    :thrill_seekers => from_wilf(topic)
    :gossips => from_the_cook(topic)
  }
}

table from_the_vicar(topic: Topic) -> [Text; 2] {
  :hooked        => ["I have a theory about <it>. It runs to eleven pages, enclosed.", "I was pondering <it> on Sunday, and christened the wrong child."]
  :impatient     => ["The Flood was over sooner than this business of <it>.", "I begin to suspect that you know no more about <it> than I do."]
  :forgot        => ["Even my card index has nothing recent on <it>.", "You allude to <it>. Those numbers have long since gone to the binder."]
  :bored         => ["There is nothing left in <it> to solve. I have gone back to Euclid.", "A mystery such as <it> ought, I submit, to contain a mystery."]
  :abandoned     => ["And <it>? My copy appears to lack a page.", "I shall go to my grave wondering about <it>."]
  :sensation     => ["I have started a fresh notebook for <it>.", "Kindly print a floor plan to go with <it>."]
  :muddled       => ["Must we have <it> as well? I have run out of notebooks.", "Before embarking on <it>, you might finish what is on your plate."]
  :evidence      => ["Your hint about <it> did not escape me. It escaped the verger.", "I have tested the new evidence on <it> in the vestry. It holds."]
  :romance       => ["I take it that <it> are exchanging ciphers.", "I skipped the page with <it>. Was there a clue in it?"]
  :quarrel       => ["I note that <it> now have a motive apiece.", "I commend the Beatitudes to <it>."]
  :wedding       => ["I observe that <it> cannot now testify against each other.", "The wedding of <it> appears to be in order."]
  :hasty_wedding => ["When, pray, were the banns read for <it>?", "I find no record that <it> were ever courting."]
  :arrival       => ["I have looked up the train that brought <it>. It exists.", "I have made out a fresh card for <it>."]
  :fair          => ["I looked back for the evidence on <it>, and there it was. Well played.", "I solved <it> by pure reason, as my wife will confirm."]
  :unfair        => ["Not one prior clue supports your answer to <it>. I have checked twice.", "Your answer to <it> was not deduced. It was announced."]
  :cheer         => ["One key to every lock, and it was <it>! I rang the church bell.", "So <it> accounts for all of it. I have not been so happy since Cambridge."]
  :twist         => ["You stated in print that <it>. I refer you to the ninth commandment.", "I had it in ink that <it>. Henceforth I shall use pencil."]
}

table from_miss_dove(topic: Topic) -> [Text; 2] {
  :hooked        => ["I cannot sleep for thinking of <it>, and Mama says it suits me.", "Only tell me that the affair of <it> ends happily. I shan't breathe a word."]
  :impatient     => ["I have been engaged twice since you began on <it>.", "One cannot pine over <it> for ever. I have tried."]
  :forgot        => ["What is all this about <it>? Was anybody in love in it?", "I had quite forgotten <it>, and thought that you had too."]
  :bored         => ["I read <it> this week without once needing my salts.", "Nobody in <it> is in peril. How are they to discover their feelings?"]
  :abandoned     => ["To leave us without a word about <it>! I feel jilted.", "I shall wait for news of <it>, like Miss Havisham."]
  :sensation     => ["I fainted at <it>, and had it read to me again.", "How dreadful about <it>! Somebody must be comforted at once."]
  :muddled       => ["Not <it> too! I have only so many nerves.", "I should like to care about <it>, but I am fully engaged."]
  :evidence      => ["I refuse to believe what you hint about <it>.", "Surely a person's eyes tell more about <it> than any clue."]
  :romance       => ["Oh, <it>! I have pressed the page in my prayer book.", "If you ever part <it>, I shall go into a decline."]
  :quarrel       => ["Anyone can see that <it> adore each other.", "Do let <it> make it up."]
  :wedding       => ["<it>, at last! I wept until the print ran.", "I enclose a fish slice for <it>. Please see that they get it."]
  :hasty_wedding => ["<it>? But they have hardly so much as sighed!", "You married <it> as one might post a parcel."]
  :arrival       => ["Is <it> spoken for? I ask on behalf of a friend.", "I am certain that <it> has a secret sorrow. Do say so."]
  :fair          => ["My heart knew the truth about <it> all along.", "Now that you have explained <it>, I can take a little broth."]
  :unfair        => ["You gave us no warning about <it>, not so much as a guilty blush.", "I do not believe a word of your answer to <it>."]
  :cheer         => ["<it>, behind all of it! I screamed so that Papa came with the poker.", "To think that <it> did all that, and with such a profile! Bravo!"]
  :twist         => ["You promised that <it>, and I believed you. I always do.", "You swore that <it>. Captain Harcourt swore things too."]
}

table from_wilf(topic: Topic) -> [Text; 2] {
  :hooked        => ["Was reading about <it> and walked into a horse.", "Me and Ginger have got tuppence on <it>."]
  :impatient     => ["Get ON with <it>. I shall be shaving soon.", "Still <it>?? The Boy's Own has had three shipwrecks since."]
  :forgot        => ["Whats all this about <it>. Was that in a different one.", "Dont remember <it>. We had chips in that number."]
  :bored         => ["Nothing is up in <it>. Have you thought of a gorilla.", "Swapped <it> for a conker and I reckon I won."]
  :abandoned     => ["You never said about <it>!! I want my penny back.", "What about <it>? I know where your office is."]
  :sensation     => ["Cor, <it>! More like that please only with more blood.", "Read my sister the bit about <it> and she was sick. Champion."]
  :muddled       => ["Now theres <it> and all. My head hurts.", "Is <it> the same as the other one or a new one."]
  :evidence      => ["Less finding things about <it> and more chasing.", "Ginger had to explain the bit about <it>."]
  :romance       => ["Tell <it> to pack it in.", "Could <it> fall down a mine."]
  :quarrel       => ["Let <it> have it out with cutlasses.", "We played <it> in the yard and I have lost a tooth."]
  :wedding       => ["Did <it> have a cake. You dont say.", "Now <it> are wed can we get on."]
  :hasty_wedding => ["Two whole pages on <it> and not one explosion.", "Since when are <it> soppy on each other."]
  :arrival       => ["Who is <it> and when do they get murdered.", "Ginger says <it> wont last a fortnight."]
  :fair          => ["I KNEW it about <it>. Ginger owes me tuppence.", "So thats how they done <it>. Am going to try it."]
  :unfair        => ["You just made that up about <it>.", "That answer to <it> is a swizz."]
  :cheer         => ["<it> done the LOT!! I cheered and dropped the eggs.", "All of it <it>! Best one ever. When is the hanging."]
  :twist         => ["You said <it>. You are a shocking liar. Do it again.", "Thought <it>? Cant believe a word, but it did make me jump."]
}

table from_the_cook(topic: Topic) -> [Text; 2] {
  :hooked        => ["We talk of nothing but <it> below stairs. I have burnt two geese.", "You can tell me the truth about <it>. It would go no further."]
  :impatient     => ["I have cured hams quicker than you are settling <it>.", "If you ask me, that business of <it> has been left out too long and has turned."]
  :forgot        => ["None of us could place <it>, not even the second footman.", "Fancy warming up <it> after all this time. I'd clean forgot."]
  :bored         => ["There are more secrets in my pantry than in <it>.", "With nothing in <it> to discuss, we have had to start on the master."]
  :abandoned     => ["So you mean to hush up <it>. Somebody has been paid.", "We never heard the end of <it>, so I have put one about myself."]
  :sensation     => ["Well! We had something very like <it> at my last place.", "I always said that house was due something like <it>."]
  :muddled       => ["And now <it>! You have more pans on than you have hands.", "No room for <it>, thank you, till you have cleared the last course."]
  :evidence      => ["The servants could have told you that about <it>.", "I say nothing about <it>, but I have eyes."]
  :romance       => ["<it>, and no chaperone! I read it out twice.", "I saw how it was with <it> before you did."]
  :quarrel       => ["<it>, going at it like fishwives! It did me good.", "There is more between <it> than you are letting on."]
  :wedding       => ["<it>, and not before time. I shall be counting the months.", "We drank to <it> in the cooking sherry."]
  :hasty_wedding => ["<it>, all of a sudden? We know what that means.", "I give <it> until Michaelmas."]
  :arrival       => ["Nobody comes all that way for the air. Keep an eye on <it>.", "My sister was in service with <it>, and could tell you things."]
  :fair          => ["I said how it would be with <it>. Ask anybody.", "So that's <it> out in the open, and done to a turn."]
  :unfair        => ["You had that answer to <it> out of a tin.", "I heard no whisper of that about <it>, and I hear everything."]
  :cheer         => ["<it>, with a finger in every pie! We banged the saucepans.", "All that was <it>! The whole kitchen stood and clapped."]
  :twist         => ["I told the whole street that <it>. Now who looks a fool?", "First <it>, and now this. I'd sack a girl for less."]
}

test "everyone has two letters on every topic, and both name their subject" {
  [first, second] = templates(each(Circle.all), each(Topic.all))
  expect first != second and first.contains("<it>") and second.contains("<it>")
}

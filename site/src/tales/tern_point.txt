tale: The House at Tern Point
An island family, a leaking roof, and a ferryman who never said his piece.

cast: Ines | the sister

cast: Tomas | the brother

cast: Marit | their mother

cast: Abel | the ferryman

question: Where will Ines end up?

hope: leaves | Ines leaves
Ines leaves home for good.

hope: stays | Ines stays
Ines makes her life on the island.

hope: returns | Ines returns
Ines goes away, and finds her way back.

question: What becomes of the house?

hope: kept | House kept
The house stays in the family.

hope: sold | House sold
The house is sold, and they are free of it.

hope: shared | House shared
The house is opened to the whole island.

question: And Marit and Abel?

hope: love | A romance
Marit and Abel marry at last.

hope: friendship | A friendship
Marit and Abel become the best of friends.

hope: farewell | A farewell
Marit and Abel let each other go.

event: A year after the funeral | | Ines + Tomas, Marit - Abel
Father has been dead a year, and the roof has noticed. Ines keeps a suitcase under her bed. Tomas
keeps the accounts. Marit keeps away from the jetty, where Abel once asked her a question that she
never answered.

chapter: The letters
In October the ferry brings two letters: one from the bank, and one from a school of mapmaking on
the mainland.

event: A man with a tape measure | sold farewell | Marit - Abel, Tomas - Marit
Tomas sends for a valuer. Abel ferries the man over, and Marit is in no hurry to forgive him the
fare.

event: A room to let | leaves shared | Ines - Marit, Ines + Abel
Ines pins a card in the ferry cabin: room available, all welcome. The room she describes is her
own.

event: An open return | returns friendship | Ines + Abel, Marit + Abel
Abel mentions that a return ticket never expires. Marit thinks this over, and gives him a cup of
tea.

event: A third letter | stays love | Ines + Marit, Marit + Abel
Hiding her own letter in the dresser, Ines finds one in Abel’s writing, worn soft with rereading.

chapter: The storm
In November a gale takes forty slates, and strands Abel at the house for three nights.

event: Ines takes the wheel | stays farewell | Ines + Abel, Marit - Abel
The ferry slips its mooring and Ines brings it in alone. Abel sees that the island could spare
him.

event: We can manage | kept farewell | Tomas + Marit, Marit - Abel
Abel offers to pay for the roof. Marit hands the money back, and climbs the ladder after Tomas.

event: Nineteen in the kitchen | returns shared | Ines + Marit, Tomas + Abel
The village floods and comes uphill in blankets. Ines, halfway down the lane with her suitcase,
turns round to make soup.

event: Counting buckets | sold friendship | Marit + Abel, Tomas - Marit
At the eleventh bucket Marit tells Abel that tonight she would swap the house for an umbrella. They
laugh until it hurts.

event: School on the stairs | stays shared | Ines + Marit, Ines - Tomas
The schoolhouse has no windows left, so Ines teaches six children on the staircase. She is
annoyingly good at it.

event: One candle | leaves love | Marit + Abel, Ines - Tomas
Ines sees two heads bent over one candle. Her mother might not be lonely. She goes up and fills in
the form, in pencil.

chapter: Midwinter
On the longest night they lay the table for four, as they always used to.

event: Father’s fiddle | stays love | Marit + Abel, Tomas - Abel
Ines finds that she knows every island tune by heart. Abel pushes back his chair and holds out a
hand to Marit.

event: The wrong chair | kept farewell | Tomas - Abel, Marit - Abel
Abel sits in Father’s place. “Five generations have had that chair,” says Tomas, “and there ought to
be six.”

event: The brass compass | leaves friendship | Ines + Abel, Marit + Abel
Marit and Abel have gone halves on a present, like conspirators. Its lid is engraved: Keep going.

event: What the terns do | returns friendship | Ines + Marit, Marit + Abel
Marit bets Abel a herring that terns come back to the very same ledge. Ines looks it up. They do.

event: The door off its hinges | shared friendship | Tomas + Abel, Marit + Abel
Marit and Abel have each invited a few lonely neighbors without telling the other. The pantry door
becomes a second table.

event: A cottage for two | sold love | Marit + Abel, Tomas - Marit
Abel remarks to his plate that his own place is small, but dry. Marit asks which way the bedroom
faces.

chapter: The thaw
In March they clear the attic, and find Father’s sea chest under the eaves.

event: A note in the lid | kept love | Marit + Abel, Tomas + Abel
“Hang on to the house,” says a note in the lid, “and for pity’s sake put that ferryman out of his
misery.”

event: Two fares | leaves farewell | Ines - Marit, Marit - Abel
The chest is full of charts. Ines and Abel pore over them all night, and each privately prices a
ticket.

event: The sextant | leaves kept | Ines + Tomas, Tomas + Marit
His sextant would pay for a roof or for a schooling. Tomas haggles for two days and gets nearly
enough for both.

event: A bag of apple pips | returns kept | Ines + Tomas, Ines + Marit
Tomas finds a bag of pips, and plants them by the door. Seven years to an apple, Ines reckons. She
could be back by then.

event: Three hundred novels | shared friendship | Marit + Abel, Ines - Tomas
Father, it turns out, read romances. Marit and Abel start a lending library in the hall, and
bicker about the shelving.

event: The cribbage board | returns friendship | Marit + Abel, Ines + Abel
Father took his cribbage board round the world and brought it home again. Ines reads his log while
Marit and Abel play.

event: The other debts | returns sold | Tomas - Marit, Ines + Tomas
Under the oilskins are bills that nobody knew of. “It isn’t the walls I’d come home for,” Ines
tells Tomas.

event: The blue dress | stays love | Ines + Marit, Marit + Abel
Marit wore it on the jetty, that day. Ines puts off her interview to let out the seams, and finds
she doesn’t mind.

event: Lighter by the boatload | sold love | Marit + Abel, Tomas - Abel
Marit sends the chest to auction, then the wardrobe, then the spare beds. Somehow every lot needs
her on the ferry.

chapter: Midsummer
The bank wants its answer by Monday, and so does the school. On the beach they are lighting the
fires.

event: Asked again | leaves love | Marit + Abel, Ines - Tomas
Ines has all but decided. Carrying her trunk to the jetty, Abel stops on a certain plank and repeats
his question.

event: The timetable | leaves farewell | Marit - Abel, Ines - Marit
Abel has been offered a ship. Ines has circled the same sailing. Marit watches the fires from
indoors.

event: Fresh paint | kept farewell | Tomas + Marit, Marit - Abel
Marit puts an old letter on the bonfire, walks home, and repaints the family name on the gate,
whatever Monday brings.

event: A handshake | kept friendship | Tomas + Abel, Marit + Abel
Abel has a shed full of slates. Marit will take them, she says, if he will take Sunday dinners while
he’s ashore. Nothing more.

event: The hat goes round | shared friendship | Tomas + Abel, Marit + Abel
Abel passes his cap round the fire for Tern Point, and every household puts in. Marit calls him an
old fool, fondly.

event: Forty keys | returns shared | Ines + Tomas, Tomas + Marit
Tomas has a key cut for every family on the island, just in case. Ines threads hers on a bootlace,
for traveling.

event: A stone from the step | returns sold | Ines + Marit, Tomas - Marit
A buyer is pacing out the garden. Ines pries a stone from the doorstep and buries it where she
will find it again.

event: The boatyard lease | stays sold | Ines + Tomas, Ines + Abel
Ines does a sum in the sand. A third of the house comes to exactly one boatyard.

event: Over the embers | stays love | Marit + Abel, Ines + Marit
Ines, inclined to stay, fans the bonfire with the school’s prospectus. Marit and Abel, aged a
hundred and twenty between them, jump it.

chapter: The last ferry
Summer ends, as it does. This is how the island tells it now.

event: Rice on the jetty | leaves kept love | Marit knotted Abel, Tomas + Abel
Ines makes up her mind at the wedding, sails with rice in her hair, and maps coasts for the rest of
her life. Abel moves into Tern Point with one bag and a ladder. The roof has not leaked since.

event: Four winds | leaves sold farewell | Marit frayed Abel, Ines - Tomas
In the end they sell, and divide the money and the spoons. Ines goes north and Abel south, and
Marit, having finally told him no, feels twenty years younger. They all write at Christmas.

event: The new pilot | stays kept farewell | Marit frayed Abel, Ines knotted Tomas
Abel goes to sea, and leaves Ines the ferry. Its fares pay off the bank. Every evening she steers
for the lamp in her own kitchen, where her mother is singing again.

event: The first apple | returns kept friendship | Marit close Abel, Ines knotted Tomas
Seven years on, Ines walks up the lane for good. Tomas has saved the house and started an orchard.
Marit and Abel are cheating each other at cards, and deal her in without a word.

event: Postcards in the hall | leaves shared friendship | Marit close Abel, Tomas + Abel
Tern Point becomes the island’s parlor, with Marit and Abel as its squabbling committee. Ines
never lives there again, but her postcards have papered the hall.

event: The open door | returns shared farewell | Marit frayed Abel, Ines knotted Marit
Abel takes Ines across and keeps going, with Marit’s blessing. Years later a stranger’s ferry
brings Ines home, to a house full of other people’s children. They have kept her a peg.

event: Room on the sofa | returns sold love | Marit knotted Abel, Ines + Abel
A dentist buys the house, buckets included. Marit marries Abel and is dry for the first time in
her life. Ines comes back to chart the island, and sleeps on their sofa.

event: The boatyard | stays sold friendship | Marit close Abel, Ines knotted Tomas
The house buys a boatyard, with both children’s names over the door. Marit has the rooms above.
Abel brings the ferry in every Thursday, with nothing wrong with it, and stays for lunch.

event: The long table | stays shared love | Marit knotted Abel, Ines + Marit
The whole island comes to the wedding and never entirely leaves. Ines unpacks at last, and runs a
school in the dining room. Her suitcase holds the dressing-up clothes.

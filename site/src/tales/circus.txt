tale: The Circus Varga
A patched tent, a rising star, and a knife act who have not spoken since the divorce.

cast: Pia | on the wire

cast: Otto | the son

cast: Zelda | who throws

cast: Bruno | the target

question: Where will Pia end up?

hope: leaves | Pia leaves
Pia runs away from the circus.

hope: stays | Pia stays
Pia never leaves the people who raised her.

hope: returns | Pia returns
Pia sees the world, and comes home.

question: What becomes of the circus?

hope: kept | Circus kept
The circus stays in the Varga family.

hope: sold | Circus sold
The circus is sold, and they can finally rest.

hope: shared | Circus shared
The circus belongs to everyone who works in it.

question: And Zelda and Bruno?

hope: love | A romance
Zelda and Bruno fall in love all over again.

hope: friendship | A friendship
Zelda and Bruno make better friends than spouses.

hope: farewell | A farewell
Zelda and Bruno break up the act at last.

event: The ninetieth season | | Pia + Otto, Zelda - Bruno
The tent is more patch than canvas. Pia, who was left in the ticket booth as a baby, has outgrown
its wire. Otto Varga counts the takings twice. His parents have not spoken in nine years, though
every night Zelda throws twelve knives at Bruno.

chapter: Opening night
Thirty-one people come. One of them is a lady from the Hippodrome in Paris, with a checkbook.

event: A price for everything | sold farewell | Zelda - Bruno, Otto - Zelda
Otto asks what she would give for the lot. Bruno asks, quietly, whether he could have his share
separately.

event: The whip-round | leaves shared | Pia - Zelda, Pia + Bruno
The clowns and riggers pool their wages toward Pia’s fare to Paris, and wonder what else they
could buy together.

event: The trick with the knife | returns friendship | Pia + Zelda, Zelda + Bruno
Zelda shows Pia the throw that circles back to the hand. “Nicely done,” says Bruno, before he can
stop himself.

event: The thirteenth knife | stays love | Pia + Otto, Zelda + Bruno
Pia wobbles on purpose, so that the lady will look elsewhere. What she sees is Zelda pinning a
rose to Bruno’s lapel.

chapter: The mud
It rains for the whole of May, and the wagons sink to their axles outside a town with no name.

event: The lead wagon | stays farewell | Pia + Otto, Zelda - Bruno
Pia takes the reins and gets every wagon out, as if born to it. Bruno stands a long time at the
crossroads.

event: Grandfather’s king pole | kept farewell | Otto + Zelda, Zelda - Bruno
Something must be left behind. Zelda saves the pole that the first Varga carved, and tips Bruno’s
trunk in the ditch.

event: Everyone on the rope | returns shared | Pia + Otto, Otto + Bruno
Pia sets off for help and could easily keep walking. She is back by dusk, to find the whole
company hauling as one.

event: A night under a roof | sold friendship | Zelda + Bruno, Otto - Zelda
A farmer lends his kitchen. Feet in the same tub, Zelda and Bruno agree that floors are a
wonderful invention.

event: The soup parliament | stays shared | Pia + Bruno, Otto - Zelda
With nothing to do, the company takes to voting on things. Pia is elected to the chair, and there is
talk of a ten-year term.

event: One dry wagon | leaves love | Zelda + Bruno, Pia - Otto
Zelda and Bruno have to share the last dry wagon. Pia, learning French verbs on the step, hears
somebody giggle.

chapter: The fall
In July, before the only full house of the year, a guy rope parts with Pia on the wire.

event: Four arms | stays love | Zelda + Bruno, Pia + Zelda
Zelda and Bruno catch her between them, and forget to let go of each other. Who would catch her in
Paris?

event: Whose knot it was | kept farewell | Zelda - Bruno, Otto - Bruno
The knot was Otto’s. Bruno tells the police that it was his own, so that a Varga can keep the
license. Zelda believes him, for now.

event: The front page | leaves friendship | Zelda + Bruno, Pia - Otto
She turns the fall into a somersault, and is famous by breakfast. Zelda and Bruno share the
scissors and the paste.

event: Straight back up | returns friendship | Pia + Bruno, Zelda + Bruno
She limps out of the tent, round the field, and in again. Zelda and Bruno each hold one side of
the ladder.

event: The human net | shared friendship | Otto + Bruno, Zelda + Bruno
Twenty people link arms beneath her, unasked. “That’s the circus,” Bruno says. “Not the canvas.”
Zelda passes him her flask.

event: Enough | sold love | Zelda + Bruno, Otto - Zelda
Pia is only bruised, but Zelda’s hand shakes until dawn. How much longer, she asks Bruno, can she
bear to throw at him?

chapter: The fortune teller
At the harvest fair, old Madame Ilka offers to read the cards. She has been wrong only once, so far.

event: The Lovers, twice | kept love | Zelda + Bruno, Otto + Zelda
She sees the Varga name in lights, and a second wedding. The time she was wrong, she adds, was the
divorce.

event: Two roads | leaves farewell | Pia - Zelda, Zelda - Bruno
She sees two people going over water, and neither looking back. Pia and Bruno both study their
shoes.

event: The Star | leaves kept | Pia + Otto, Otto + Zelda
She sees a money order with a foreign stamp, arriving every month for years. Otto starts to price
new canvas.

event: The Wheel | returns kept | Pia + Otto, Pia + Zelda
Everything comes round, she says: this tent, this field, that girl. Otto paints Pia’s name on a
wagon, in the good paint.

event: The whole deck | shared friendship | Zelda + Bruno, Otto + Bruno
A gust deals one card to everybody in the company. Zelda and Bruno, who get a Fool apiece, laugh
at the same time.

event: An old suitcase | returns friendship | Zelda + Bruno, Pia + Bruno
She sees a woman with many labels on her luggage, and two old cronies on a platform, arguing about
her train.

event: A door with a number | returns sold | Pia + Zelda, Otto - Zelda
She sees Pia coming home to somewhere that is in the same place as when she left. Nobody can
imagine it.

event: Nothing in the cards | stays love | Pia + Bruno, Zelda + Bruno
Pia won’t cut the deck: she likes it here. Bruno slips Ilka a coin to tell Zelda about a short,
bald stranger.

event: Runner beans | sold love | Zelda + Bruno, Otto - Bruno
She sees no tent at all, only a garden and two chairs. “How close together?” says Zelda.

chapter: The last show
The frost has come. The lady from Paris is in the front row again, and her train goes in the
morning.

event: Without the blindfold | leaves love | Zelda + Bruno, Pia - Otto
Pia walks the wire in her traveling coat, just in case. Below her, Bruno takes off his blindfold,
the better to look at Zelda.

event: Two bows | leaves farewell | Zelda - Bruno, Pia - Zelda
Pia’s bow is too long, and so is Bruno’s. Everybody in the wings knows what that kind of bow usually
means.

event: The red coat | kept farewell | Otto + Zelda, Zelda - Bruno
Zelda buttons Otto into his grandfather’s coat. Then she does the act with an empty board, to see
how it feels.

event: Patter | kept friendship | Otto + Bruno, Zelda + Bruno
Nine years of remarks come out between the knives, and the crowd howls. Otto pencils in bookings for
the spring.

event: No ringmaster | shared friendship | Otto + Bruno, Zelda + Bruno
Each act brings on the next. Zelda and Bruno watch from the back with one bag of chestnuts, and it
all goes perfectly well.

event: Twenty-one patches | returns shared | Pia + Otto, Otto + Zelda
Everyone sews their name on a piece of the tent. Under hers, Pia stitches: Keep my place.

event: A jar of sawdust | returns sold | Pia + Zelda, Otto - Zelda
While the lady counts the benches, Pia fills a jam jar from the ring. If she goes, Zelda is to mind
it till she’s back.

event: The other contract | stays sold | Pia + Otto, Otto - Zelda
“You can’t have me just now,” Pia tells the lady. “But I know where you could get a tent.”

event: The outline | stays love | Zelda + Bruno, Pia + Zelda
Bruno steps from the board, and the knives have made a heart. Pia’s contract lies unsigned: tonight
she would rather stay.

chapter: Winter quarters
The lamps are put out. This is how they tell it on the road.

event: Second billing | leaves kept love | Zelda knotted Bruno, Otto + Zelda
Pia signs at the last minute, is the toast of Paris, and sends a new tent as a wedding present. Otto
takes it on the road. His parents travel in one wagon, which saves on horses.

event: The empty field | leaves sold farewell | Zelda frayed Bruno, Pia - Otto
In the end the tent goes to Paris, and Pia goes with it. Zelda gives Bruno one knife, handle first,
and they take different trains. In spring there is a ring of greener grass.

event: Varga and Varga | stays kept farewell | Zelda frayed Bruno, Pia knotted Otto
Bruno retires to the seaside, where nothing is thrown at him. Zelda signs the papers that make Pia
a Varga, and she and Otto run the show for forty years.

event: The hundredth year | returns kept friendship | Zelda close Bruno, Pia knotted Otto
For the centenary, Otto advertises a star of five continents. She unpacks for good. Zelda and
Bruno, who now never stop talking, talk right through her act.

event: The company | leaves shared friendship | Zelda close Bruno, Otto + Bruno
They paint out the name and split the takings twenty ways. Pia never does come back, but Zelda and
Bruno read her notices aloud at supper, doing all the voices.

event: A place kept | returns shared farewell | Zelda frayed Bruno, Pia knotted Zelda
Bruno gives his half to the company and walks off whistling, so Zelda does the same with hers.
When Pia has had enough of Paris, her share is waiting in a cocoa tin.

event: Number twelve | returns sold love | Zelda knotted Bruno, Pia + Bruno
The tent buys a cottage, where Zelda slices Bruno’s bread from across the kitchen. Pia does try
Paris, but years on they look up to see her coming home along the washing line.

event: The school of falling | stays sold friendship | Zelda close Bruno, Pia knotted Otto
With the money they take a barn, where Pia teaches children not to be afraid. Otto does the books.
Zelda and Bruno have rooms at opposite ends, and meet daily for dominoes.

event: The grand parade | stays shared love | Zelda knotted Bruno, Pia + Zelda
Zelda and Bruno remarry in the ring, and give the guests the circus. Pia carries the rings across
the wire. She has still never seen Paris, and hears that it is very nice.

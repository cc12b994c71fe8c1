Title: Balogun Market
Episode: 4
Draft date: 4 January 2027

FADE IN:

EXT. BALOGUN MARKET - DAWN #1#

Shutters rattle up the length of the street. ỌLÁDÚNNÍ ADÉṢỌ̀KÀN, fifty, walks ahead of her nephew BÁBÁTÚNDÉ, who carries six bolts of aṣọ òkè on his head and can see none of the road. Ọládúnní greets Ìyá Ṣadé, Ìyá Bọ́sẹ̀ and Bàbá Fẹ́mi without slowing. Bábátúndé greets a lamp post.

At stall forty she stops. The padlock is already open.

INT. ỌLÁDÚNNÍ'S STALL - CONTINUOUS #2#

The cash box lies on the counter, empty.

ỌLÁDÚNNÍ
Who locked up?

BÁBÁTÚNDÉ
Me, Ma.

ỌLÁDÚNNÍ
When?

BÁBÁTÚNDÉ
Six.
(off her look)
Five.

ỌLÁDÚNNÍ
And the key?

BÁBÁTÚNDÉ
Safe.

ỌLÁDÚNNÍ
Where?

BÁBÁTÚNDÉ
With Ṣadé.

Silence. Somewhere, a generator coughs.

ỌLÁDÚNNÍ
Twenty-two years I have had this stall. I had it through two fires and four governors. I had it when your mother said that cloth was finished and everybody would wear jeans. And in twenty-two years that key has slept in one place, which is under my own head.

BÁBÁTÚNDÉ
Yes, Ma.

CUT TO:

INT. DANFO - MOVING - DAY #3#

KÚNLÉ, the conductor, hangs from the door.

KÚNLÉ
Where?

ỌLÁDÚNNÍ
Yaba.

KÚNLÉ
Five hundred.

ỌLÁDÚNNÍ
Three.

KÚNLÉ
Mama.

ỌLÁDÚNNÍ
Two.

KÚNLÉ
Enter.

EXT. ṢADÉ'S COMPOUND - DAY #4#

A naming ceremony. Under the canopy sit Ọ̀ṣọ́bà, Fọláṣadé, Ọláńrewájú, Olúwaṣẹ́gun, Mọ́remí, Adébáyọ̀, Ọmọ́táyọ̀, Títílọpẹ́, Ayọ̀délé, Bọ́látitó, Ìfẹ́olúwa and Gbọ́láhàn. Ọ̀ṣọ́bà nudges Fọláṣadé, Fọláṣadé nudges Ọláńrewájú, and Ọláńrewájú wakes Olúwaṣẹ́gun. Every one of them is wearing Ọládúnní's best lace.

INT. ỌLÁDÚNNÍ'S STALL - NIGHT #5#

She counts the money twice. There is more than there was.

> FADE OUT.

Title: Balogun Market
Episode: 05 - The Lace

1. INT. ỌLÁDÚNNÍ'S STALL - DAY

Ṣadé lays a key on the counter.

ỌLÁDÚNNÍ
How many yards?

ṢADÉ
Sixty, Ma.

ỌLÁDÚNNÍ
At what price?

ṢADÉ
Double.

Ọládúnní slides the key back to her.

1A. INT. DANFO - MOVING - DAY

Bábátúndé sleeps under six bolts of lace.

2. EXT. BALOGUN MARKET - DUSK

The shutters come down, all but one.

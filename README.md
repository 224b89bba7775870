# Machine Programs Sent Back

An HTTP service that stores a watch workshop's cutting programs, and sorts the edits that come back
from the machines into cosmetic, speed and shape changes.

// Searches a maintenance manual through its viewer's index.

import ./layout

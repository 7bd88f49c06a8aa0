// Runs an intersection for a program that teaches blind travelers to cross by ear.

import ./src/signal

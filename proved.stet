// Stet looks for a file of this name, and proves what it imports as one library.
import ./any_routine

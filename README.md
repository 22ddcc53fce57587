# Infant Looking Times

An HTTP service that turns two observers' key presses into looking times, measures their agreement and finds when an infant lost interest in a repeated picture.

# Transcripts That Answer Back
A TCP practice server that plays a manual's example transcripts, and reports where they contradict
one another.

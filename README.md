# ranksweep

Tunes a search engine's scoring weights against human relevance grades.

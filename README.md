# Housing society charge heads

An HTTP service that bills the apartments of a housing society each month.

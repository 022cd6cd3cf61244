# Production Change Calendar

An HTTP service that books software releases, so that related systems never change together.

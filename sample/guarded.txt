admin
moderator
support

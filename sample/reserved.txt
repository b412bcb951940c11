admin
support

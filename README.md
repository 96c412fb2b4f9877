# Recovery Watch
A server that follows the observation wells of a pumping test as they recover.

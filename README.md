# Where the Lava Goes

Sends thousands of cooling lava flows down a volcano, and maps how often each spot is buried.

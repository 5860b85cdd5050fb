# CTD Bottle Trip Planner

An HTTP service that chooses the depths at which a cast fires its bottles, so as to cover as many of the scientists' requests as it can.

# Sequencing Shortfall Made Good

A library that settles prepaid sequencing orders that delivered too little usable data.

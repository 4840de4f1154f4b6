# Water Main Shutoff Jobs

An HTTP service that lets crews claim pipe replacements only when the valve closures, combined with
everyone else's, leave the protected buildings supplied.

# matchmaker
A Stet package that matches requests with offers when both sides have demands, and explains which demands leave a request with no partner.

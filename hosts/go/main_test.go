package main

func Example() {
	main()
	// Output:
	// Mar  1 09:00  reef in ocean: publish r7 + reef-agency.jpg
	// Mar  1 09:00  teaser front for reef in ocean: publish blurb
	// Mar  3 09:00  reef in travel: publish r7 + reef-agency.jpg
	// Mar  3 09:00  reef in weekend: publish r7 + reef-agency.jpg
	// Mar  8 09:00  reef in ocean: replace with r7 + reef-freelance.jpg
	// Mar  8 09:00  reef in travel: replace with r7 + reef-freelance.jpg
	// Mar  8 09:00  reef in weekend: replace with r7 + reef-freelance.jpg
	// Mar 31 09:00  teaser front for reef in ocean: withdraw
	// Mar 31 09:00  reef in ocean: withdraw
	// Mar 31 09:00  reef in travel: withdraw
	// Mar 31 09:00  reef in weekend: withdraw
}
